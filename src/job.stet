// What `program` or `recover` asks for a board. The register turns that into a record.
import ./lots { LotName }
import ./memory { Calibration, Serial }

pub type Job =
  | program(Order)
  // Finishes the saved intention, with the newer calibration in place of its own if there is one.
  | recover(newer: Calibration?, allow_reject: Bool)

pub data Order { numbering: Numbering, calibration: Calibration }

// Where a board's serial number is to come from.
pub type Numbering = serial(Serial) | lot(LotName)
