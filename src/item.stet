// The names of the figures, as the contract and both parties' sheets write them.

// What the cargo officer measures. Depth, trim and list are in whatever units the tables use.
pub type Reading = trim | list | depth | temperature | density

// What's worked out and rounded, in that order.
pub type Stage =
  | trim_correction
  | list_correction
  | corrected_depth
  | observed_volume
  | vcf  // the volume correction factor, which brings a volume to 15 °C
  | standard_volume
  | wcf  // the weight conversion factor, in tonnes for each cubic metre
  | mass
  | total

// The tanks are measured before the ship is supplied, and after.
pub type Gauging = opening | closing

pub type Item = reading(Reading) | stage(Stage) | delivered

pub fn Item.named(name: Str) -> Item? {
  if Reading.from_name(name) is some(reading) { return :reading(reading) }
  if Stage.from_name(name) is some(stage) { return :stage(stage) }
  if name == "delivered" { :delivered } else { none }
}

pub fn Item.text(self) -> Str {
  match self {
    :reading(reading) => reading.name
    :stage(stage) => stage.name
    :delivered => "delivered"
  }
}

pub fn Item.unit(self) -> Str {
  match self {
    :reading(:trim | :list | :depth) => ""
    :stage(:trim_correction | :list_correction | :corrected_depth | :vcf) => ""
    :reading(:temperature) => "°C"
    :reading(:density) => "kg/m3"
    :stage(:observed_volume | :standard_volume) => "m3"
    :stage(:wcf) => "t/m3"
    :stage(:mass | :total) | :delivered => "t"
  }
}

// What there's one of each figure for.
pub type Scope = tank | gauging | delivery

pub fn Item.scope(self) -> Scope {
  match self {
    :delivered => :delivery
    :reading(:trim | :list) | :stage(:total) => :gauging
    :reading(_) | :stage(_) => :tank
  }
}

// Names one figure on a sheet, as "opening 1P depth", "closing total" and "delivered" do.
pub data Label { gauging: Gauging?, tank: Text?, item: Item }

pub fn Label.delivered() -> Label { Label { gauging: none, tank: none, item: :delivered } }

pub fn Label.text(self) -> Text {
  var text = ""
  if @gauging is some(gauging) { text.add("{gauging.name} ") }
  if @tank is some(name) { text.add("{name} ") }
  text + @item.text()
}
