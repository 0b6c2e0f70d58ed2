// The options that describe a machine.

must not panic

import cli
import ./placement { Address, Kept, Machine, Step }

pub data Number { value: Address }
pub data Positive { value: Step }
pub data Range { kept: Kept }

fn parse_number(text: Str) -> Address? {
  number = if text.strip_prefix("0x") is some(digits) {
    digits.parse_digits(16)
  } else {
    text.parse_digits(10)
  }

  Address.of(try number)
}

pub Number is Shown {
  fn text(self) -> Text { "{@value}" }
}

pub Number is FromText {
  misfit = "must be a number from 0 to 4294967296, or the same in hexadecimal after 0x"
  fn read(text: Str) -> Number? { Number { value: try parse_number(text) } }
}

pub Positive is Shown {
  fn text(self) -> Text { "{@value}" }
}

pub Positive is FromText {
  misfit = "must be a number from 1 to 4294967296, or the same in hexadecimal after 0x"
  fn read(text: Str) -> Positive? { Positive { value: try Step.of(try parse_number(text)) } }
}

pub Range is Shown {
  fn text(self) -> Text { "{@kept.first}-{@kept.last}" }
}

pub Range is FromText {
  misfit = "must be FIRST-LAST: two numbers up to 4294967296, with FIRST not above LAST"
  fn read(text: Str) -> Range? {
    (before, after) = text.cut('-')
    (first, last) = (try parse_number(before), try parse_number(try after))
    if first <= last { Range { kept: Kept { first, last } } } else { none }
  }
}

pub data Options {
  memory: Number?,    // boot a machine whose addresses are 0 to SIZE - 1
  at: Number?,        // where the program starts (default 0)
  keep: List<Range>,  // addresses never to be written, both ends included
  sector: Positive?,  // the drive reads whole sectors of this size (default 1)
  align: Positive?,   // the read starts at a multiple of this (default 1)
  read_at: Number?,   // read the image to this address (default the highest that will do)
}
  where memory is not none or (at is none and keep.is_empty() and sector is none and align is none),
    "--at, --keep, --sector and --align can only be used with --memory",
    memory is not none or read_at is none, "--read can only be used with --memory",
    (read_at?.value else 0) % (align?.value else 1) == 0, "--read must be a multiple of --align"

pub Options is cli.Cli {
  memory as "--memory SIZE",
  at as "--at ADDRESS",
  keep as "--keep FIRST-LAST",
  sector as "--sector SIZE",
  align as "--align SIZE",
  read_at as "--read ADDRESS"
}

pub fn Options.machine(self) -> Machine? {
  Machine {
    memory: try @memory?.value,
    at: @at?.value else 0,
    kept: @keep.map(range => range.kept),
    sector: @sector?.value else 1,
    align: @align?.value else 1,
    read_at: @read_at?.value,
  }
}
