// A list of what people have done, newest first.
import widgets/relative_time { RelativeTime }
import ../../src/history { Entry }

pub view Timeline(job: Str, entries: [Entry]) {
  if entries.is_empty() { <p class="muted">"Nothing has happened here yet."</p> }
  <ol class="timeline">
    for entry in entries {
      <li>
        <span class="swatch {tone(entry)}"></span>
        <div>
          <p class="deed"><b>{entry.person}</b> <Sentence job={job} entry={entry}/></p>
          if entry.deed is :sent_back(why, _) | :left_out(_, _, why) {
            <q class="written">{why}</q>
          }
          <small><RelativeTime at={entry.at} is_past={true}/></small>
        </div>
      </li>
    }
  </ol>
}

view Sentence(job: Str, entry: Entry) {
  live number = entry.number

  match entry.deed {
    :claimed => { " claimed " <SquareLink job={job} number={@number}/> }
    :released(from) => {
      " released "
      <SquareLink job={job} number={@number}/>
      if from is some(holder) { " from {holder}" }
    }
    :finished(opened) => {
      " finished "
      <SquareLink job={job} number={@number}/>
      if opened > 0 { ", opening {opened.with_noun("check", "checks")}" }
    }
    :passed(beside) => {
      " passed "
      <a href="/jobs/{job}/seams/{@number}/{beside}">"seam {@number}–{beside}"</a>
    }
    :sent_back(_, canceled) => {
      " sent back "
      <SquareLink job={job} number={@number}/>
      if canceled > 0 { ", canceling {canceled.with_noun("check", "checks")}" }
    }
    :left_out(squares, count, _) => {
      " left out "
      <Squares job={job} first={@number} count={count} ranges={squares}/>
    }
    :brought_back(squares, count) => {
      " brought back "
      <Squares job={job} first={@number} count={count} ranges={squares}/>
    }
  }
}

view Squares(job: Str, first: Int, count: Int, ranges: Str) {
  if count == 1 {
    <SquareLink job={job} number={first}/>
  } else {
    "squares"
    for range in ranges.words().list() { " " <span class="range">{range}</span> }
  }
}

view SquareLink(job: Str, number: Int) {
  <a href="/jobs/{job}/squares/{number}">"square {number}"</a>
}

// The color that the step leaves on the map.
fn tone(entry: Entry) -> Literal {
  match entry.deed {
    :claimed => "is-in_progress"
    :released(_) | :brought_back(_, _) => "is-open"
    :finished(_) => "is-finished"
    :passed(_) => "is-passed"
    :sent_back(_, _) => "is-sent_back"
    :left_out(_, _, _) => "is-left_out"
  }
}
