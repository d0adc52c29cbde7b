import ./mistakes { refusal_from }

test "each cell is labelled by its section, row and column, and a blank one is left out" {
  entries = parse("[closing]\ntank,mass,vcf,depth\n1 P,2,,3\ntotal,4\n[delivery]\ndelivered,5")
  expect entries.map(entry => "{entry.line}: {entry.label.text()}={entry.written}").join("; ")
    == "3: closing 1 P mass=2; 3: closing 1 P depth=3; 4: closing total=4; 6: delivered=5"
}

fn refusal(text: Str) -> Text { refusal_from(() => parse(text)) }

test refusal {
  "[before]"                          => "1: expected [opening], [closing] or [delivery]"
  "[opening]\ntrim,1,2"               => "2: expected trim and one number"
  "[opening]\ntrim,1\ntrim,1"         => "3: opening trim is given twice"
  "[opening]\ntank,depth\n1P,1\n1P,2" => "4: opening 1P depth is given twice"
  "[opening]\ntank,depth,total"       => "2: \"total\" isn't one of a tank's figures"
  "[opening]\ntank,depth\n1P,5,230"   => "3: the row has more cells than its header"
  "[opening]\ntank,depth\n1P,,"       => "3: tank 1P has no figures"
  "[delivery]\ntotal,1"               => "2: expected delivered and one number"
}

test "a header doesn't carry over to the next section" {
  expect refusal("[opening]\ntank,depth\n[closing]\n1P,1").starts_with("4: expected trim, list")
}
