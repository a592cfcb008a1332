// Rules and rows that the tests of several commands share.

// No condition here has a place.
pub const bar_rules = """
  event badge_issued, badge_returned, barred, spot_given, sold

  condition badge
    starts on badge_issued
    ends on badge_returned
    always ends on barred
    lapses after 1 year

  condition spot
    starts on spot_given while badge
    ends when badge ends
    lapses after 14 days
    renews on sold

  condition welcome
    starts when badge starts
    lapses after 3 days
  """

pub const place_rules = """
  event badge_issued, barred, spot_given, spot_given_up, sold, absence_agreed, came_back

  condition badge
    starts on badge_issued
    always ends on barred

  condition agreed_absence
    starts on absence_agreed
    ends on came_back

  condition spot
    has a place
    starts on spot_given while badge
    ends on spot_given_up
    ends when badge ends
    lapses after 14 days
    renews on sold
    pauses while agreed_absence
  """

// Cy is given Ana's spot, and then a late note gives it back to her too.
pub const restored_rows = """
  1,2026-11-01,Ana,badge_issued,2026-11-01,,
  2,2026-11-01,Ana,spot_given at station steps,2026-11-01,,
  3,2026-11-02,Bo,badge_issued,2026-11-02,,
  4,2026-11-02,Bo,spot_given at library,2026-11-02,,
  5,2026-11-16,Cy,badge_issued,2026-11-16,,
  6,2026-11-16,Cy,spot_given at Station Steps,2026-11-16,,
  7,2026-11-16,Di,badge_issued,2026-11-16,,
  8,2026-11-16,Di,spot_given,2026-11-16,,
  9,2026-11-17,Di,spot_given at libary,2026-11-17,,
  10,2026-11-17,Di,,,9,
  11,2026-11-25,Ana,came_back,2026-11-25,,
  12,2026-11-27,Ana,absence_agreed,2026-11-04,,
  13,2026-12-01,Cy,spot_given at library,2026-11-28,,
  """

// Bo's spot is corrected to another day, and then to another place.
pub const corrected_rows = """
  1,2026-11-01,Ana,badge_issued,2026-11-01,,
  2,2026-11-01,Ana,spot_given at station steps,2026-11-01,,
  3,2026-11-02,Bo,badge_issued,2026-11-02,,
  4,2026-11-04,Bo,spot_given at library,2026-11-04,,told Jo
  5,2026-11-05,Bo,spot_given at library,2026-11-02,4,told Jo
  6,2026-11-06,Bo,spot_given at STATION STEPS,2026-11-02,5,told Jo
  """
