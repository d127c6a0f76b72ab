// The table that the work is compared with.
import ./calibration { Calibration }
import ./table_file { DroppedMark, digest_of }

// The digest is that of the baseline's file, so that a reader can tell which version was used.
pub data Baseline { map: Calibration, digest: Text, dropped_mark: DroppedMark? = none }

pub fn Baseline.decode(contents: [u8]) -> Baseline {
  file = table_file.decode(contents)
  Baseline { map: file.map, digest: digest_of(contents), dropped_mark: file.dropped_mark }
}
