// The files that tests read. Most gym files in test/ have what's printed for them beside them, in a
// .txt file of the same name.
pub const evening: Str = embed "../examples/evening.json"

const files: [(Str, Str)] = embed "../test/"

// `path` is from test/, as in "trades/even.json".
pub fn test_file(path: Str) -> Str {
  (files.first_where(file => file.0 == path) else panic("it's in test/")).1
}
