// The trouble that an unattended driver has dealt with by itself, since it was made.

pub data Counts {
  // How many run-outs have begun for each cause.
  misfeeds: Size = 0,
  double_feeds: Size = 0,
}
