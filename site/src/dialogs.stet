// Which dialog is up. The calendar waits for it.
import ./double_click

pub type Kind = grove | help | question

pub var shown: Kind? = none

pub fn show(kind: Kind) { @shown = kind }

pub fn close() {
  @shown = none
  double_click.wait_out()
}
