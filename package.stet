stet 55 sha384:26ddffcae810c9e652173bd82c143449b901fbec22662ef3d37be99e9c436ea6b13803723d2f2c6d0cbd96cded67af8a

// All that this program may access. If its code needs more, stet check says what to add.
limits src/main.stet
  may read args

  // The claims in src/output.stet say what goes into each part, so no other module may word one.
  only src/output may use src/report.worksheet, src/report.not_gauged, src/report.gains
  only src/output may use src/report.breakdown, src/report.step_effects
  only src/output may use src/report.comparison, src/report.reconciliation
