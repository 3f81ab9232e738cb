# Notes

## Open questions
- **Which archive?** SPEC.md names no protocol, so README.md defines a small one. It asks one unusual
  thing of the server: a write is refused if *any* document has changed since the archive was read.
  With a check of just the one document, a member could take a name in another trip at the same
  moment, and rule 1 would break. Can the club's server do that?
- **Which notes?** SPEC.md names no format either, so README.md defines one, in which each trip says
  which cave it belongs to. All distances are taken to be metres.
- **What about a trip that's uploaded under the old cave's name after the join?** Its names may be
  the old stations or new ones, and a wrong guess would break rule 1. For now the command refuses
  to guess.

## Rules that must always hold
1. Two different stations never end up with the same name.
2. Passages that were connected are still connected after every write, wherever the command stops.
3. Every distance and bearing stays exactly as I wrote it.
4. A match that would join both ends of one measurement is refused.
5. An edit that I save during a join is never overwritten.
6. After any failure, running the same command again finishes the join.
