// A notes app on two devices, which edit a shopping list while they're offline, and then save as
// someone types. Each device keeps one register for the note, and a key-value store would keep one
// for each key.
import json { Json }
import mvregister { Context, Register }

// Devices are identified by name, and the note is a list of items.
type Note = Register<Text, List<Text>>

fn show(heading: Str, note: Note) {
  Console.print(heading)
  for items in note.read().values { Console.print("  {items.join(", ")}") }
}

// Any transport will do, even one that loses, repeats or reorders its messages.
fn send(from: Note, edit to: Note) { receive(json.encode(from), edit to) }

// A replica has to keep each value whole or refuse the message. `json.decode` would skip a field
// that a newer version of the app had added, and no merge would bring it back.
fn receive<V: Owned + Json>(message: Str, edit to: Register<Text, V>) {
  to.merge(json.decode_strict<Register<Text, V>>(message))
}

fn every_item(versions: [List<Text>]) -> List<Text> { Set.of(versions.flatten()).keys() }

fn main() {
  var laptop = Note.new(), phone = Note.new()
  laptop.write("laptop", Context.empty(), ["bread"])
  send(laptop, edit phone)

  // An editor keeps the context from when it opened the note, and hands it back when it writes. A
  // context that was read just before writing could cover edits that the user never saw.
  on_laptop = laptop.read()
  on_phone = phone.read()
  laptop.write("laptop", on_laptop.context, ["bread", "eggs"])
  phone.write("phone", on_phone.context, ["bread", "milk"])
  stale = copy phone

  send(phone, edit laptop)
  show("Back online, the laptop has both edits:", laptop)

  laptop.resolve("laptop", every_item)
  send(laptop, edit phone)
  show("The laptop combines them, and the phone gets the result:", phone)

  send(stale, edit laptop)
  show("An old message arrives again, and changes nothing:", laptop)

  // This editor stays open, and gives each save the context from its last. So it replaces its own
  // drafts, and not the edit that arrives in the background.
  var context = laptop.read().context
  phone.write("phone", phone.read().context, ["bread", "milk"])
  for typed in ["t", "te", "tea"] {
    saved = laptop.save("laptop", context, ["bread", "eggs", "milk", typed])
    context = saved.context
    notice = if saved.others > 0 { " Someone else has edited this." } else { "" }
    Console.print("The laptop saves \"{typed}\".{notice}")
    send(phone, edit laptop)
  }

  show("It has its last draft, and the phone's edit:", laptop)
}
