// The example barge's files, for the other tests.
pub const contract_text: Str = embed "../example/contract.csv"
pub const tables_text: Str = embed "../example/tables.csv"
pub const readings_text: Str = embed "../example/readings.csv"
pub const customer_text: Str = embed "../example/customer.csv"
