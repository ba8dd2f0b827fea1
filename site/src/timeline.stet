// An owner's history, with the latest first.
import icons { Icon }
import locale
import ../../src/history { Change, Event }
import ../../src/owner_file { Byline, Line, OwnerFile, ShownAmount }
import ./badges { MarkIcon }
import ./entry_files { AttachButton, EntryFiles }
import ./settle_form { SettleButton }
import ./void_form { VoidButton }
import ./wording { kind_of, mention, money }

pub view Timeline(file: OwnerFile) {
  <ol class="timeline">
    for line in file.lines.reversed() if line.event is not :settlement(_) {
      <TimelineRow file={file} line={line}/>
    }
  </ol>
}

view TimelineRow(file: OwnerFile, line: Line) {
  <li>
    <time datetime="{line.day}">{locale.date(line.day)}</time>
    <EventMark line={line}/>
    <div class="entry" class.voided={line.voided is not none}>
      <div class="row">
        <h3>
          {kind_of(line.event)}
          if line.event is :release(release) { " signed by {release.signed_by}" }
        </h3>
        <Standing line={line}/>
        <EntryButtons file={file} line={line}/>
      </div>
      if not words(line.event).is_blank() { <p class="words">{words(line.event)}</p> }
      if line.amount is some(amount) { <p><AmountAndMemo amount={amount}/></p> }
      if line.event is :change(change) { <ChangedWords change={change}/> }
      if not line.overtaken_by.is_empty() { <Overtakers file={file} release={line}/> }
      <EntryFiles owner_id={file.id} line={line}/>
      <Bylines line={line}/>
      for other in file.lines if other.event == :settlement(line.number) {
        <Settlement file={file} line={other}/>
      }
    </div>
  </li>
}

view EntryButtons(file: OwnerFile, line: Line) {
  if file.may_decide and line.event is :complaint(text) {
    <SettleButton
      payee={file.payee}
      others_work={file.others_work}
      number={line.number}
      complaint={text}
      needs_settling={line.is_open}
    />
  }

  what = mention(line.event, line.day)

  <div class="entry-buttons">
    if line.may_attach {
      <AttachButton owner_id={file.id} number={line.number} what={what}/>
    }
    if line.may_void {
      <VoidButton
        review={file.review}
        others_work={file.others_work}
        number={line.number}
        what={what}
      />
    }
  </div>
}

view Bylines(line: Line) {
  <small class="muted">"Recorded {by(line.recorded)}"</small>
  if line.voided is some(voided) { <small>"Voided {by(voided.byline)}: {voided.reason}"</small> }
}

view Standing(line: Line) {
  match line.event {
    _ if line.voided is not none => <span class="badge">"Voided"</span>
    :complaint(_) if line.is_open => <span class="badge danger">"Open"</span>
    :complaint(_) => <span class="badge">"Settled"</span>
    :release(_) if line.overtaken_by.is_empty() => <span class="badge success">"In force"</span>
    :release(_) => <span class="badge warning">"Overtaken"</span>
    else => {}
  }
}

view Settlement(file: OwnerFile, line: Line) {
  <div class="settlement row">
    <div class.voided={line.voided is not none}>
      <p>
        "Settled"
        if line.amount is some(amount) { " for " <AmountAndMemo amount={amount}/> }
      </p>
      <EntryFiles owner_id={file.id} line={line}/>
      <Bylines line={line}/>
    </div>
    <EntryButtons file={file} line={line}/>
  </div>
}

view AmountAndMemo(amount: ShownAmount) {
  <strong>{money(amount.value, amount.currency)}</strong>
  if not amount.memo.is_blank() { " · {amount.memo}" }
}

view EventMark(line: Line) {
  if line.mark is some(mark) {
    <MarkIcon mark={mark}/>
  } else {
    <span class="mark">
      match line.event {
        _ if line.voided is not none => <Icon name={icons.ban}/>
        :change(_) => <Icon name={icons.pencil}/>
        :transfer(_) => <Icon name={icons.wallet}/>
        else => <Icon name={icons.sticky_note}/>
      }
    </span>
  }
}

view ChangedWords(change: Change) {
  <ChangedDetail label="Name" was={change.was.name} now={change.now.name}/>
  <ChangedDetail label="Property" was={change.was.property} now={change.now.property}/>
  <ChangedDetail label="Address" was={change.was.address} now={change.now.address}/>
}

view ChangedDetail(label: Str, was: Str, now: Str) {
  if was != now {
    <p class="words">"{label}: from {quoted(was)} to {quoted(now)}"</p>
  }
}

fn quoted(detail: Str) -> Text {
  if detail.is_empty() { "nothing" } else { "“{detail}”" }
}

view Overtakers(file: OwnerFile, release: Line) {
  later = file.lines.filter(line => release.overtaken_by.has(line.number))

  <p class="overtakers warning">
    "Overtaken by {locale.list(later.map(line => mention(line.event, line.day)))}."
  </p>
}

fn words(event: Event) -> Text {
  match event {
    :visit(visit) => visit.remark
    :complaint(text) | :note(text) => text
    :settlement(_) | :change(_) | :transfer(_) => ""
    :release(release) => release.remark
  }
}

fn by(byline: Byline) -> Text { "by {byline.name} on {locale.date(byline.day)}" }
