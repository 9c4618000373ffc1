// What the tests of the search, the assignment and the report share.
import ./assignment { Percent, Policy }
import ./sizes { WholeMib }

// `at_most` is in bytes.
pub fn policy_of(margin: Percent = 25, at_most: Int? = none) -> Policy {
  Policy { margin, at_most: at_most.map(bytes => WholeMib { bytes }) }
}
