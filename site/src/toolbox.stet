// The panel of tools, which also counts how much of the picture is filled.
import icons { Icon }
import ./acorn { Tally, Width }
import ./acorn_art { Nut }
import ./acting
import ./clock
import ./hand { Tool }
import ./oak { Refusal }
import ./sketching
import ./stage { Point }
import ./world

table width_title(width: Width) -> Str {
  :green  => "Widest"
  :gold   => "Wide"
  :russet => "Narrow"
  :brown  => "Narrowest"
}

table explanation(refusal: Refusal) -> Str {
  :no_hole       => "There's no hole there yet. Have the bird drill one first."
  :out_of_season => "The harvest is over. New acorns come on 1 September."
  :taken         => "That hole is spoken for. An acorn stays for as long as it fits."
  :too_tight     => "A fresh acorn is too fat for that hole. Try a green-rimmed one."
}

table advice(tool: Tool, chalks_first: Bool) -> Str {
  :drill(_) | false => "Click or drag on the trunk. Choose well: holes never close."
  :drill(_) | true  => "Click or drag on the trunk. Nothing is drilled until you say so."
  :press    | _     => "Click or sweep over the empty, green-rimmed holes."
  :rub_out  | _     => "Click or drag over chalk marks. Holes can't be rubbed out."
}

pub view Toolbox() {
  live holes = Tally(world.tree.holes.values())

  <section class="panel toolbox" aria-label="Tools">
    <header>
      <h2>
        if sketching.chalks_first { "Chalk a mark" } else { "Drill a hole" }
      </h2>
      <label>
        <input
          type="checkbox"
          role="switch"
          checked={sketching.chalks_first}
          on.change={sketching.toggle_chalk()}
        />
        "Chalk first"
      </label>
    </header>
    <div class="bits">
      for width in Width.all { <Bit width={width} holes={@holes.of(width)}/> }
    </div>
    <div class="others">
      <button class="plain tool" aria-pressed={hand.tool == :press} on.click={hand.choose(:press)}>
        <Icon name={icons.pointer}/><b>"Press in acorns"</b>
      </button>
      <button
        class="plain tool"
        aria-pressed={hand.tool == :rub_out}
        on.click={hand.choose(:rub_out)}
      >
        <Icon name={icons.eraser}/><b>"Rub out"</b>
      </button>
    </div>
    <p class="advice" class.refused={hand.refusal is not none} role="status">
      {
        if hand.refusal is some(refusal) {
          explanation(refusal)
        } else {
          advice(hand.tool, sketching.chalks_first)
        }
      }
    </p>
    <label>
      <input
        type="checkbox"
        role="switch"
        checked={hand.is_mirrored}
        on.change={hand.toggle_mirror()}
      />
      "Mirror left and right"
    </label>
    <label>
      <input
        type="checkbox"
        role="switch"
        checked={clock.bird_presses}
        on.change={clock.toggle_bird_presses()}
      />
      "The bird presses too"
    </label>
  </section>
}

view Bit(width: Width, holes: Size) {
  live filled = acting.settled.count((_, acorn) => acorn.color(world.day) == width)

  <button
    class="plain tool"
    aria-label="{width_title(width)}, for {width.name}"
    aria-describedby="tally-{width.name}"
    aria-pressed={hand.tool == :drill(width)}
    on.click={hand.choose(:drill(width))}
  >
    <svg class="sample" viewBox="-17 -17 34 34" aria-hidden="true">
      <Nut at={Point(0, 0)} girth={width.girth - 8}/>
    </svg>
    <span><b>{width_title(width)}</b><small>"for {width.name}"</small></span>
    <small class="tally" id="tally-{width.name}">"{@filled} of {holes} full"</small>
  </button>
}
