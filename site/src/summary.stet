// The figures along the top, which are always for the whole library.
import ./sound { Verdict }
import ./studio
import ./tally { Tally }
import ./wording { percent }

pub view Summary() {
  live tally = Tally(studio.library.prompts, studio.mix)
  live total = @tally.total()

  <dl class="figures">
    <Figure label="Jarring joins" value={count_joins(:jarring)} verdict={:jarring}>
      "of {studio.heard.size} jump in pitch or speed"
    </Figure>
    <Figure label="Prompts that jar" value={@tally.jarring.prompts} verdict={:jarring}>
      "of {@total.prompts}, made from {studio.library.clips.size} clips"
    </Figure>
    <Figure label="Jarring plays a week" value={@tally.jarring.plays} verdict={:jarring}>
      "{percent(@tally.jarring.plays, @total.plays)} of all that children hear"
    </Figure>
    <Figure label="Uneven joins" value={count_joins(:uneven)} verdict={:uneven}>
      "jump in loudness alone"
    </Figure>
  </dl>
}

fn count_joins(verdict: Verdict) -> Int {
  studio.heard.count((join, _) => studio.mix.judge(join) == verdict)
}

view Figure(label: Str, value: Int, verdict: Verdict, children: view()) {
  <div class="is-{verdict.name}" class.is-smooth={value == 0}>
    <dt>{label}</dt>
    <dd><strong>{value.with_commas()}</strong>" "<span>children()</span></dd>
  </div>
}
