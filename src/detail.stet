pub type Detail =
  | brief   // the outline of each expression
  | normal  // whole expressions, with names and strings as a person would say them
  | full    // everything, exactly
