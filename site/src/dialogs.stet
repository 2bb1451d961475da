// Which dialog is up. The calendar waits for it.
import ./hand

pub type Kind = grove | help | question

pub var shown: Kind? = none

pub fn show(kind: Kind) { @shown = kind }

pub fn close() {
  @shown = none
  hand.wait_out_double_click()
}
