# Notes

## Open questions
- **Who holds the patch?** SPEC.md says that a pack "joins the channels it's patched to". Here the pack knows its patch, and needs no password, so anyone who can reach the station can join any channel. Only the console needs a token.
- **May a pack talk on several channels at once?** SPEC.md has it press talk on "one of them", but also free "every floor it held". Here it may, and one release ends them all.
- **Does forcing the talkers off also empty the queue?** Here it doesn't. Those who were waiting get the floor, in order.

## What must always hold
1. No channel ever has more talkers than its limit.
2. Waiting talkers get the floor in the order they pressed talk, and each is told its true place.
3. A pack that releases talk or disconnects leaves every queue at once, and frees every floor it held.
4. Every member of a channel sees its call lights in the order they arrived, with none missing.
5. A pack that isn't a member of a channel never talks on it or sees its lights.
6. Only the director's console can list the channels or force talkers off.
7. A pack that's dead, slow or misbehaving doesn't hold up the others.
