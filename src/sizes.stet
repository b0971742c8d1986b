// Amounts of data, as people write and read them.
import settings
import ./ledger { ByteCount }

// A size on the command line, such as 500G. Its units are powers of 1,024.
pub data Amount { bytes: ByteCount }

pub Amount is Shown, FromText {
  misfit = "has to be a size of at least one byte, such as 800M or 1.5T"

  fn text(self) -> Text { "{@bytes}" }

  fn read(text: Str) -> Amount? {
    bytes = try settings.SizeBase.binary.parse_size(text)
    if bytes > 0 { Amount { bytes } } else { none }
  }
}

const units: List<Text> = ["KiB", "MiB", "GiB", "TiB", "PiB", "EiB"]

// Rounds down to a tenth of the unit, so that a backlog below a mark never reads as above it.
pub fn show(bytes: ByteCount) -> Text {
  if bytes < 1024 { return "{bytes} B" }
  var tenths = bytes * 10 / 1024, unit = 0
  while tenths >= 10 * 1024 and unit < units.size - 1 {
    tenths /= 1024
    unit += 1
  }

  "{tenths / 10}.{tenths % 10} {units[unit]}"
}

expect Amount.read("1.5K") == Amount { bytes: 1536 }
  and Amount.read("2GiB") == Amount { bytes: 2 << 30 }

expect ["", "0", "-1", "lots", "99999999P"].all(text => Amount.read(text) is none)
expect show(1023) == "1023 B" and show(1536) == "1.5 KiB" and show(1 << 20) == "1.0 MiB"
expect show((1 << 30) - 1) == "1023.9 MiB" and show(i128(Int.max_value()) * 256) == "2047.9 EiB"
