// What every list takes from its query string.
import server/owned

// Reads `after` and `limit`.
pub type Paging = owned.Wanted<200>
