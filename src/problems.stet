// What the user has to put right. The command can't be carried out, which isn't the same as a
// claim's being false.
pub data Problem { message: Text }
