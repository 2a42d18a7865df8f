// `reach` is how many lines away from the cursor's statement a reading goes, unless it's told
// otherwise. With none, it reads the whole file.
pub table Detail | reach: Int? {
  brief          | 0     // the outline of each expression
  normal         | 5     // whole expressions, with names and strings as a person would say them
  full           | none  // everything, exactly
}
