// What a run has for main to print.
pub data Output {
  text: Text,
  warnings: List<Text>,  // for standard error, once the text has been written
  is_over: Bool,         // whether the kept selection is over a tolerance on the fitting forecasts
}
