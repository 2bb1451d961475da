// Reads saved oaks so that damaged chalk costs them nothing else.
import json
import ./acorn { Width }
import ./grid { Cell }
import ./oak { Oak }

pub const chalk_warning = "Some chalk couldn't be read, and is gone. The holes are safe."

// Keeps the marks that can still be read, and that lie on bare tiles.
pub fn read_oak(text: Str) -> Oak? {
  if json.try_decode<Oak>(text) is some(whole) { return whole }
  var fields = json.try_decode<json.Tree>(text) else return read_up_to_sketch(text)
  sketch = try fields.remove("sketch")
  var tree = try json.try_decode<Oak>(fields.json())
  if sketch.at("id").as_text() is some(id) and sketch.at("marks").as_list() is some(entries) {
    marks = entries.filter_map(entry => json.try_decode<(Cell, Width)>(entry.json()))
    tree.redraw(Map.of(marks, mark => mark), id)
  }

  tree
}

// The sketch is written last, so the rest can be read even if it's no longer JSON.
fn read_up_to_sketch(text: Str) -> Oak? {
  (rest, some(_)) = text.cut_text(`,"sketch":`) else return none
  json.try_decode<Oak>(rest + "}")
}

// The text of each oak in a saved grove, or none if it isn't a list of them.
pub fn listed_oaks(grove: Str) -> List<Text>? {
  document = try json.parse_object(grove)
  entries = try document.at("oaks").as_list()
  entries.map(entry => entry.json())
}

// In a grove that's no longer JSON, an oak can still be found by how it begins.
pub fn scattered_oaks(grove: Str) -> List<Text> {
  beginning = `{"year":`
  pieces = grove.trim_suffix("]}").split_text(beginning)
  pieces[1..].map(piece => beginning + piece.trim_suffix(","))
}
