# Notes

## Open questions
- **Should removing a contact end both directions?** SPEC.md says that canceling one direction
  leaves the other alone, and RFC 6121 (2.5.2) says that removing a roster item cancels both. We
  follow the RFC, since otherwise someone who is no longer on my roster could still watch me.
  `unsubscribe` and `unsubscribed` each cancel just one.
- **Is there a list of volunteers?** SPEC.md gives none, so any valid name is a volunteer. A request
  to a mistyped name waits until it's withdrawn.

## Rules that must always hold
1. Nobody sees my status unless I've approved them. My own devices always see each other.
2. Only I can approve someone, and only after they've asked.
3. Letting someone see me never lets me see them, and canceling one direction leaves the other alone.
4. When one of my devices drops, it's announced as gone, and my other devices stay as they were.
5. What I'm shown is current: I get every update from those who approved me, in order, and nobody
   stays "available" to me after they've left or I've lost their approval.
6. A roster change that I've been told about survives a crash.
7. Nothing that one connection sends can pass for someone else's words, or bring the server down.
