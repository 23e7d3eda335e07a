// The setter's controls for a bench's size, its goal and the parts that it supplies.
import icons { Icon }
import ./dials { Dial }
import ./editor { editor }

pub view DialPanel(work: editor) {
  <section class="card dials" aria-label="Settings">
    for dial in Dial.all key dial { <Stepper work={work} dial={dial}/> }
  </section>
}

view Stepper(work: editor, dial: Dial) {
  live reading = dials.reading(work.setup.bench, dial)
  live name = dial.label.lower_ascii()

  <div class="stepper">
    <span>{dial.label}</span>
    <button
      class="icon small"
      aria-label="Fewer {@name}"
      disabled={@reading <= dial.least}
      on.click={work.turn(dial, @reading - 1)}
    >
      <Icon name={icons.minus}/>
    </button>
    <output aria-label={dial.label}>"{@reading}"</output>
    <button
      class="icon small"
      aria-label="More {@name}"
      disabled={@reading >= dial.most}
      on.click={work.turn(dial, @reading + 1)}
    >
      <Icon name={icons.plus}/>
    </button>
  </div>
}
