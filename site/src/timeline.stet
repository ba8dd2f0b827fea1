// An owner's history, with the latest first.
import icons { Icon }
import locale
import ../../src/history { Event }
import ../../src/owner_file { Byline, Line, OwnerFile }

pub view Timeline(file: OwnerFile) {
  <ol class="timeline">
    for line in file.lines.reversed() if line.event is not :settlement(_) {
      <TimelineRow line={line}/>
    }
  </ol>
}

view TimelineRow(line: Line) {
  <li>
    <time datetime="{line.day}">{locale.date(line.day)}</time>
    <EventMark event={line.event} is_open={line.is_open}/>
    <div class="entry">
      <div class="row"><h3>{heading(line.event)}</h3></div>
      if not words(line.event).is_blank() { <p class="words">{words(line.event)}</p> }
      <small class="muted">"Recorded {by(line.recorded)}"</small>
    </div>
  </li>
}

view EventMark(event: Event, is_open: Bool) {
  match event {
    :visit(_) => <span class="mark"><Icon name={icons.clapperboard}/></span>
    :complaint(_) => <span class="mark" class.tone-danger={is_open}>
      <Icon name={icons.triangle_alert}/>
    </span>
    else => <span class="mark"><Icon name={icons.sticky_note}/></span>
  }
}

fn heading(event: Event) -> Text {
  match event {
    :visit(visit) => visit.purpose.label
    :complaint(_) => "Complaint"
    :settlement(_) => "Settlement"
    :release(release) => "Release signed by {release.signed_by}"
    :note(_) => "Note"
  }
}

fn words(event: Event) -> Text {
  match event {
    :visit(visit) => visit.remark
    :complaint(text) | :note(text) => text
    :settlement(_) => ""
    :release(release) => release.remark
  }
}

fn by(byline: Byline) -> Text { "by {byline.name} on {locale.date(byline.day)}" }
