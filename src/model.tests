// A slow, plain model of one owner's file, written from SPEC.md and NOTES.md. It calls none of the
// app's code, and drawn.tests compares the server with it.
import time { Date }
import ../share/bookkeeping { Money }

pub type Kind =
  | visit
  | complaint
  | settlement(complaint: Int, amount: Money)
  | deposit(Money)
  | payment(Money)
  | refund(Money)
  | release
  | note
  | move

pub data Item { number: Int, kind: Kind, day: Date }

// Voiding an item takes it out. `count` includes those that were voided.
pub data Folder { id: Text, name: Text, address: Text = "", items: List<Item> = [], count: Int = 0 }

pub fn Folder.all_of(self, kind: Kind) -> List<Item> { @items.filter(item => item.kind == kind) }

pub fn Folder.last_day_of(self, kind: Kind) -> Date? { @all_of(kind).map(item => item.day).max() }

pub fn Folder.in_order(self) -> List<Item> { @items.sorted_by(item => (item.day, item.number)) }

pub fn Folder.settled_for(self, complaint: Int) -> Money? {
  for item in @items {
    if item.kind is :settlement(settled, amount) and settled == complaint { return amount }
  }

  none
}

pub fn Folder.total(self) -> Money {
  @items.sum(item => if item.kind is :settlement(_, amount) { amount } else { 0 })
}

pub fn Item.amount(self) -> Money? {
  match @kind {
    :settlement(_, amount) | :deposit(amount) | :payment(amount) | :refund(amount) => amount
    else => none
  }
}

// What a statement lists, and what a transfer's screen has to have shown.
pub fn Folder.money_items(self) -> List<Item> {
  @in_order().filter(item => item.amount() is not none)
}

// It's above zero if we owe the owner.
pub fn Folder.balance(self) -> Money {
  @items.sum(item => match item.kind {
    :settlement(_, amount) | :refund(amount) => amount
    :deposit(amount) | :payment(amount) => -amount
    else => 0
  })
}

// Deposits, settled, paid, refunded, to pay and to recover.
pub fn Folder.figures(self) -> List<Money> {
  [
    @items.sum(item => if item.kind is :deposit(amount) { amount } else { 0 }),
    @total(),
    @items.sum(item => if item.kind is :payment(amount) { amount } else { 0 }),
    @items.sum(item => if item.kind is :refund(amount) { amount } else { 0 }),
    if @balance() > 0 { @balance() } else { 0 },
    if @balance() < 0 { -@balance() } else { 0 },
  ]
}

// Which words close the release form.
pub fn Folder.closing(self, is_accountant: Bool) -> Text {
  if not is_accountant and not @money_items().is_empty() { return "any_balance" }
  if @balance() == 0 { "square" } else if @balance() < 0 { "to_recover" } else { "to_pay" }
}

pub fn Folder.open_complaints(self) -> List<Int> {
  @all_of(:complaint).map(item => item.number).filter(number => @settled_for(number) is none)
}

pub fn Folder.overtaking(self, release: Item) -> List<Item> {
  @in_order().filter(item => {
    is_later = item.day > release.day
    was_unknown = item.number > release.number
    (item.kind is :visit | :complaint and is_later)
      or (item.kind is :visit | :complaint | :settlement(_, _) and was_unknown)
      or @open_complaints().has(item.number)
  })
}

pub fn Folder.need(self) -> Text {
  if not @open_complaints().is_empty() { return "Needs a settlement" }
  is_released = @all_of(:release).any(release => @overtaking(release).is_empty())
  if is_released { "Finished" } else { "Needs a signature" }
}

pub fn Folder.is_reopened(self) -> Bool {
  @need() != "Finished" and not @all_of(:release).is_empty()
}

pub fn Folder.mark(self, item: Item) -> Text? {
  match item.kind {
    :visit => "Visit"
    :complaint if @settled_for(item.number) is none => "Open complaint"
    :complaint => "Settled complaint"
    :release if @overtaking(item).is_empty() => "Release in force"
    :release => "Overtaken release"
    else => none
  }
}

// What a sign-off's screen has to have shown.
pub fn Folder.deciding_items(self) -> List<Item> {
  @items.filter(item => item.kind is not :note | :move)
}

// Returns false, and changes nothing, if the server should refuse it.
pub fn Folder.add(edit self, kind: Kind, day: Date) -> Bool {
  is_fair = match kind {
    :settlement(complaint, _) => @open_complaints().has(complaint)
    :payment(amount) => @balance() - amount >= 0
    :refund(amount) => @balance() + amount <= 0
    :release => @need() == "Needs a signature"
      and not @all_of(:visit).is_empty()
      and (@all_of(:visit) + @all_of(:complaint)).all(item => item.day <= day)
    else => true
  }

  if not is_fair { return false }
  @items.push(Item { number: @count, kind, day })
  @count += 1
  true
}

// Returns false, and changes nothing, if the server should refuse it.
pub fn Folder.void(edit self, number: Int) -> Bool {
  position = @items.find_where(item => item.number == number) else return false
  if @settled_for(number) is not none or @items[position].kind is :move { return false }
  @items.remove(position)
  true
}
