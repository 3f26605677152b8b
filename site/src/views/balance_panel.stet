// The verdict on the whole script: do both sides of the client get the same time?
import icons { Icon }
import ../editor { Cell }
import ../rules/phrasing { clock, describe_gap }
import ../rules/sides { Side }
import ../times
import ./body_outline { BodyOutline }

pub view BalancePanel() {
  <aside id="balance" aria-label="Balance">
    <Verdict/>
    <dl class="side-totals">
      for side in Side.all key side {
        <div>
          <dt>"Client’s {side.name}"</dt><dd>{clock(times.totals.sum(it => it.on(side)))}</dd>
        </div>
      }
    </dl>
    <BodyOutline/>
    if editor.doubts.first() is some(cell) {
      <p class="doubts">
        <span>"{editor.doubts.size.with_noun("word", "words")} to check"</span>
        <button class="link" on.click={Window.focus(cell.id())}>"Go there"</button>
      </p>
    }
  </aside>
}

view Verdict() {
  <div
    class="verdict"
    class.attention={times.verdict.is_warning()}
    class.untimed={times.verdict == :untimed}
  >
    <h2 aria-live="polite">
      <Icon name={if times.verdict == :even { icons.check } else { icons.scale }}/>
      {times.headline}
    </h2>
    if times.verdict == :untimed {
      <p>"Give a sentence a time, as in “Palm her left calf for 30 seconds.”"</p>
    }
    for time in times.imbalances key time.area {
      <p>
        <span class="gap">{describe_gap(time)}</span> " "
        <button
          class="link"
          aria-label="Show why the {time.area.label} is uneven"
          on.click={times.toggle_spotlight(time.area)}
          aria-pressed={times.spotlight == time.area}
        >
          if times.spotlight == time.area { "Hide" } else { "Show why" }
        </button>
      </p>
    }
    if times.unread.first() is some(cell) {
      <Caveat
        class="unread"
        notice={times.unread_notice}
        first={cell}
        what="time that wasn’t read"
      />
    }
    if times.unchecked.first() is some(cell) {
      <Caveat
        class="unchecked"
        notice={times.unchecked_notice}
        first={cell}
        what="set time that needs checking"
      />
    }
  </div>
}

// A reason not to trust the totals, with a link to the first sentence that it's about.
view Caveat(notice: Str, first: Cell, what: Str, ...p) {
  <p ...>
    if notice == times.headline { "The totals may hide an imbalance. " } else { "{notice}. " }
    <button
      class="link"
      aria-label="Go there, to the first {what}"
      on.click={Window.focus(first.id())}
    >
      "Go there"
    </button>
  </p>
}
