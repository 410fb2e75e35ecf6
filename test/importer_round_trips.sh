#!/bin/sh
# Releases a program whose claims rest on the mappings' round trips, and then checks that it's
# refused if one of its claims is false.
set -eu

. test/new_importer.inc

cat > true.txt <<'END'
import local/regions { Cell, Curve, Layout, Span }

fn step_leads_back(curve: Curve, step: Int) -> Bool {
  claim result

  cell = curve.cell_at(step) else return true
  curve.step_at(cell) == step
}

fn cell_leads_back(curve: Curve, cell: Cell) -> Bool {
  claim result

  step = curve.step_at(cell) else return true
  curve.cell_at(step) == cell
}

fn step_crosses_a_side(curve: Curve, step: Int) -> Bool {
  claim result

  here = curve.cell_at(step) else return true
  next = curve.cell_at(step + 1) else return true
  (here.x - next.x).abs() + (here.y - next.y).abs() == 1
}

fn position_is_shown(map: Layout, position: Int) -> Bool {
  claim result

  cell = map.cell_of(position) else return true
  map.positions_at(cell) is some(shown) and shown.has(position)
}

fn main() {
  map = Layout.new(5, 3, Span { start: 0, end: 100 }, [])
  is_right = step_leads_back(map.curve, 3)
    and cell_leads_back(map.curve, Cell { x: 1, y: 2 })
    and step_crosses_a_side(map.curve, 3)
    and position_is_shown(map, 7)
  Console.print("{is_right}")
}
END
cp true.txt src/main.stet
stet release
[ "$(out/main)" = true ]

sed 's/curve.step_at(cell) == step$/& + 1/' true.txt > src/main.stet
if stet release > refusal.txt 2>&1; then
  echo "a false claim was released"
  exit 1
fi

cat refusal.txt
grep -q '^src/main.stet:4: this claim is false' refusal.txt
