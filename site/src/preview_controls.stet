// The controls for trying the lists out, and the notice that says when the page is doing that.
import ./preview
import ./studio
import ./tally { Count }
import ./wording { percent }

pub view RetakePreview() {
  live last = studio.retakes.steps.size
  live tallest = studio.still_jarring.map(count => count.plays).max() else 0

  if @last == 0 { return }

  <div class="preview">
    <p class="payoff">{payoff(studio.still_jarring, preview.retakes_done)}</p>
    <div class="bars" role="img" aria-label="Jarring plays that are left after each retake">
      for done, count in studio.still_jarring key done {
        // A click on a bar is only a shortcut to the slider, which also takes the keys.
        <span
          class="bar is-jarring"
          role="presentation"
          on.click={preview.set_retakes(done)}
          class.current={done == preview.retakes_done}
          style.height="{count.plays * 100 / @tallest}%"
          data-tip="{count.plays.with_commas()} jarring plays a week after {done.with_noun("retake", "retakes")}"
        ></span>
      }
    </div>
    <input
      type="range"
      aria-label="Retakes to preview"
      min="0"
      max={@last}
      value={preview.retakes_done}
      on.input={preview.set_retakes(value)}
    />
    <div class="ends">
      <span>"Today"</span><span>"Slide to preview"</span><span>"All {@last}"</span>
    </div>
  </div>
}

// `left` has the prompts that still jar after each number of retakes.
fn payoff(left: [Count], done: Size) -> Text {
  today = left[0].plays

  // Until someone slides, this shows how few retakes it takes to get halfway.
  count = if done > 0 {
    done
  } else {
    left.find_where(it => it.plays * 2 <= today) else (left.size - 1)
  }

  saved = today - left[count].plays
  "After {count.with_noun("retake", "retakes")}, jarring plays {if saved < 0 { "rise" } else { "fall" }} by {percent(saved.abs(), today)}."
}

pub view LevelPreview() {
  if preview.levels.steps.is_empty() { return }

  <div class="preview">
    <label>
      <input
        type="checkbox"
        role="switch"
        checked={preview.levels_done > 0}
        on.change={preview.set_leveled(checked)}
      />
      "Preview these adjustments"
    </label>
    <small>
      if preview.retakes_done == 0 {
        "They’re for the clips as they sound today."
      } else {
        "They’re for the clips as they’d sound after {preview.retakes_done.with_noun("retake", "retakes")}."
      }
      if preview.retakes_done < studio.retakes.steps.size {
        " Retakes change them, so first preview those that you’ll record."
      }
    </small>
  </div>
}

pub view PreviewNotice() {
  (retakes, levels) = (preview.retakes_done, preview.levels_done)

  if retakes + levels == 0 { return }

  <div class="preview-notice">
    <span role="status">
      "Previewing "
      if retakes > 0 { {retakes.with_noun("retake", "retakes")} }
      if retakes > 0 and levels > 0 { " and " }
      if levels > 0 {
        {levels.with_noun("level adjustment", "level adjustments")}
      }
    </span>
    <button class="small primary" on.click={preview.end()}>"Back to today"</button>
  </div>
}
