// Whatever is wrong with a line of a policy file, reading it fails with this. `policy_file.parse`
// adds the line's number.
pub data BadLine { message: Text }
