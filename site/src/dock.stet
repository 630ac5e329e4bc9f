// The dock, at the bottom of the page: the tools, the sliders and the Marks switch.
import icons { Icon }
import ./cost { Heat, is_melting }
import ./film { Setting, hottest_setting }
import ./tools { Percent, Tool, least_gold, most_gold, opening_paint }

pub var tool = Tool.comb
pub var paint: Percent = opening_paint
pub var shows_marks = true

table icon_of(choice: Tool) -> icons.Drawing {
  :comb  => icons.align_justify
  :warm  => icons.flame
  :paint => icons.paintbrush
  :post  => icons.pin
  :pull  => icons.pin_off
}

fn describe(heat: Heat) -> Str {
  if heat == 0 { "off" } else if is_melting(heat) { "melting" } else { "warm" }
}

pub view Dock(heat: Setting, on.heat: Setting) {
  <div class="panel dock">
    <p class="hint">
      {@tool.hint}
      <span id="keys">"The arrow keys move the tool, and Space holds it down."</span>
    </p>
    <div class="tools" role="group" aria-label="Tools">
      for choice in Tool.all {
        <button class="ghost" aria-pressed={choice == @tool} on.click={@tool = choice}>
          <Icon name={icon_of(choice)}/>
          {choice.label}
        </button>
      }
    </div>
    if @tool == :paint {
      <label class="dial">
        "{@paint}% gold"
        <input
          type="range"
          aria-label="Share of gold"
          min={least_gold}
          max={most_gold}
          value={edit @paint}
        />
      </label>
    }
    <label class="dial">
      "Heat: {describe(heat)}"
      <input
        type="range"
        aria-label="Heat"
        min="0"
        max={hottest_setting}
        value={heat}
        on.input={on.heat(value)}
      />
    </label>
    <label><input type="checkbox" role="switch" checked={edit @shows_marks}/>"Marks"</label>
  </div>
}
