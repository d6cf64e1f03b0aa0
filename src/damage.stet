// What's wrong with a catalog or a record file.
pub data Damage { line_number: Size, problem: Text }
