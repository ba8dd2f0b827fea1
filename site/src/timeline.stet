// An owner's history, with the latest first.
import icons { Icon }
import locale
import ../../src/history { Event }
import ../../src/owner_file { Byline, Line, OwnerFile }
import ./settle_form { SettleButton }

pub view Timeline(file: OwnerFile) {
  <ol class="timeline">
    for line in file.lines.reversed() if line.event is not :settlement(_) {
      <TimelineRow file={file} line={line}/>
    }
  </ol>
}

view TimelineRow(file: OwnerFile, line: Line) {
  <li>
    <time datetime="{line.day}">{locale.date(line.day)}</time>
    <EventMark event={line.event} is_open={line.is_open}/>
    <div class="entry">
      <div class="row">
        <h3>{heading(line.event)}</h3>
        <Standing line={line}/>
        if file.may_decide and line.event is :complaint(text) {
          <SettleButton
            owner_id={file.id}
            number={line.number}
            complaint={text}
            currency={file.currency}
            is_open={line.is_open}
          />
        }
      </div>
      if not words(line.event).is_blank() { <p class="words">{words(line.event)}</p> }
      <small class="muted">"Recorded {by(line.recorded)}"</small>
      for other in file.lines if other.event == :settlement(line.number) {
        <Settlement file={file} line={other}/>
      }
    </div>
  </li>
}

view Standing(line: Line) {
  match line.event {
    :complaint(_) if line.is_open => <span class="badge danger">"Open"</span>
    :complaint(_) => <span class="badge">"Settled"</span>
    else => {}
  }
}

view Settlement(file: OwnerFile, line: Line) {
  <div class="settlement row">
    <div>
      <p>
        "Settled"
        if line.paid is some(paid) {
          " for " <strong>{locale.money(paid.amount, file.currency, decimals: 2)}</strong>
          if not paid.memo.is_blank() { " · {paid.memo}" }
        }
      </p>
      <small class="muted">"Recorded {by(line.recorded)}"</small>
    </div>
  </div>
}

view EventMark(event: Event, is_open: Bool) {
  match event {
    :visit(_) => <span class="mark"><Icon name={icons.clapperboard}/></span>
    :complaint(_) => <span class="mark" class.tone-danger={is_open}>
      <Icon name={icons.triangle_alert}/>
    </span>
    else => <span class="mark"><Icon name={icons.sticky_note}/></span>
  }
}

fn heading(event: Event) -> Text {
  match event {
    :visit(visit) => visit.purpose.label
    :complaint(_) => "Complaint"
    :settlement(_) => "Settlement"
    :release(release) => "Release signed by {release.signed_by}"
    :note(_) => "Note"
  }
}

fn words(event: Event) -> Text {
  match event {
    :visit(visit) => visit.remark
    :complaint(text) | :note(text) => text
    :settlement(_) => ""
    :release(release) => release.remark
  }
}

fn by(byline: Byline) -> Text { "by {byline.name} on {locale.date(byline.day)}" }
