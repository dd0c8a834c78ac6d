# Notes

## Open questions about the spec
- When is a name "covered"? As soon as one of its letters is, even by a copy of the same poster.
- What is a sheet "stuck to"? Whatever it touched when it was pasted: brick, other sheets or both. It
  never takes hold of what a later fall uncovers, so it falls with the last thing that it touched.

## Rules that must always hold
1. Each spot on a wall shows the topmost sheet that's still there, or else bare brick.
2. I'm paid only for what the crowd could read. A poster whose name is covered earns nothing.
3. When a sheet falls, whatever it hid comes back exactly as it was.
4. A sheet that's stuck only to fallen sheets falls too. One that still has a hold stays up.
5. My crew never uses more paper or paste than the cart holds, and a refused order costs me nothing.
6. My till changes by exactly what the morning's account says.
