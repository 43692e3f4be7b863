// The buttons that change a town's size and its fuel.
import icons { Icon }
import ../rules/layout { Columns, Fuel, Layout, Rows }
import ../state/editor

pub view Measures(layout: Layout) {
  (columns, rows, fuel) = (layout.columns, layout.rows, layout.fuel)

  <div class="measures">
    <Stepper
      label="Columns"
      count={columns}
      can_lower={Columns.of(columns - 1) is not none}
      can_raise={Columns.of(columns + 1) is not none}
      on.step={editor.resize(columns + value, rows)}
    />
    <Stepper
      label="Rows"
      count={rows}
      can_lower={Rows.of(rows - 1) is not none}
      can_raise={Rows.of(rows + 1) is not none}
      on.step={editor.resize(columns, rows + value)}
    />
    <Stepper
      label="Beats of fuel"
      count={fuel}
      can_lower={Fuel.of(fuel - 1) is not none}
      can_raise={Fuel.of(fuel + 1) is not none}
      on.step={editor.set_fuel(fuel + value)}
    />
  </div>
}

view Stepper(label: Str, count: Int, can_lower: Bool, can_raise: Bool, on.step: Int) {
  <div class="stepper" role="group" aria-label={label}>
    <span aria-hidden="true">{label}</span>
    <button
      class="plain"
      aria-label="Fewer {label.lower_ascii()}"
      disabled={not can_lower}
      on.click={on.step(-1)}
    >
      <Icon name={icons.minus}/>
    </button>
    <output>"{count}"</output>
    <button
      class="plain"
      aria-label="More {label.lower_ascii()}"
      disabled={not can_raise}
      on.click={on.step(1)}
    >
      <Icon name={icons.plus}/>
    </button>
  </div>
}
