// The barges that the other tests share.
import ./calculation { Calculation }
import ./contract
import ./figure { Figure }
import ./readings
import ./tables

pub const contract_text: Str = embed "../example/contract.csv"
pub const tables_text: Str = embed "../example/tables.csv"
pub const readings_text: Str = embed "../example/readings.csv"
pub const customer_text: Str = embed "../example/customer.csv"

// The example's readings, with 1P pumped dry at the closing.
pub const stripped_readings: Text = readings_text.replace("1412,44,991.2", "empty")

// Parses the three files and works out the delivery. A file that isn't given is the example's.
pub fn calculate(
  barge: Str = tables_text,
  terms: Str = contract_text,
  entered: Str = readings_text,
) -> Calculation {
  Calculation.new(contract.parse(terms), tables.parse(barge), readings.parse(entered))
}

// Works out a level barge whose tanks hold a tonne for each unit of depth. Takes each tank's
// opening and closing depth.
pub fn calculate_in_tonnes(depths: [(Figure, Figure)], terms: Str = contract_text) -> Calculation {
  var barge = "[vcf]\ntemperature,1001.1\n15,1\n", opening = "", closing = ""
  for at, (before, after) in depths {
    barge.add("[volume T{at}]\ndepth,volume\n0,0\n999999.999,999999.999\n")
    opening.add("T{at},{before},15,1001.1\n")
    closing.add("T{at},{after},15,1001.1\n")
  }

  level = "trim,0\nlist,0\ntank,depth,temperature,density\n"
  calculate(barge, terms, "[opening]\n{level}{opening}[closing]\n{level}{closing}")
}
