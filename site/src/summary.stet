// The figures along the top, which are always for the whole library.
import ./preview
import ./sentence { Sentence }
import ./sound { Verdict }
import ./studio
import ./tally { Tally, count_joins, most_heard_jarring }
import ./wording { percent }

pub view Summary() {
  live tally = Tally(studio.library.prompts, preview.mix)
  live total = @tally.total()
  live jarring_joins = count_joins(:jarring, studio.heard, preview.mix)
  live uneven_joins = count_joins(:uneven, studio.heard, preview.mix)

  <dl class="figures">
    <Figure label="Jarring joins" value={@jarring_joins} verdict={:jarring}>
      "of {studio.heard.size} jump in pitch or speed"
    </Figure>
    <Figure label="Prompts that jar" value={@tally.jarring.prompts} verdict={:jarring}>
      "of {@total.prompts}, made from {studio.library.clips.size} clips"
    </Figure>
    <Figure label="Jarring plays a week" value={@tally.jarring.plays} verdict={:jarring}>
      "{percent(@tally.jarring.plays, @total.plays)} of all that children hear"
    </Figure>
    <Figure label="Uneven joins" value={@uneven_joins} verdict={:uneven}>
      "jump in loudness alone"
    </Figure>
    <WorstPrompt/>
  </dl>
}

// An example shows a newcomer what the figures are counting.
view WorstPrompt() {
  live worst = most_heard_jarring(studio.library.prompts, preview.mix)

  <div class="worst is-jarring" class.is-smooth={@worst is none}>
    <dt>"Most heard jarring prompt"</dt>
    <dd>
      if @worst is some(prompt) {
        <div class="example"><Sentence clips={prompt.clips}/></div>
        " {Int(prompt.plays).with_commas()} times a week"
      } else {
        <div class="example">"None"</div>" Every prompt holds its pitch and speed."
      }
    </dd>
  </div>
}

view Figure(label: Str, value: Int, verdict: Verdict, children: view()) {
  <div class="is-{verdict.name}" class.is-smooth={value == 0}>
    <dt>{label}</dt>
    <dd><strong>{value.with_commas()}</strong>" "<span>children()</span></dd>
  </div>
}
