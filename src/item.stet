// The names of the figures, as the contract and both parties' sheets write them.

// What the cargo officer measures. Depth, trim and list are in whatever units the tables use.
pub type Reading = trim | list | depth | temperature | density

// What's worked out and rounded, in that order.
pub type Stage =
  | trim_correction
  | list_correction
  | corrected_depth
  | observed_volume
  | vcf  // the volume correction factor, which brings a volume to 15 °C
  | standard_volume
  | wcf  // the weight conversion factor, in tonnes for each cubic metre
  | mass
  | total

// The tanks are measured before the ship is supplied, and after.
pub type Gauging = opening | closing
