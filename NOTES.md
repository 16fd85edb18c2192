# Notes

## Open questions
- **Is the new image only the chosen pieces, or those laid over what the bench holds?** It's only the chosen pieces, and every other address is erased (0xFF). So changing a bench to an image that leaves out its program erases that program.
- **Who decides which addresses are protected?** The memory map does, for every bench alike. No piece may put a byte there, and nothing overrides a refusal.
- **Who may use the service?** The spec names no users, but a supplier's name is only worth reporting if it can't be forged, so each team has an account. Anyone who can reach the service can make one, and every team can read everything.

## Rules that must always hold
1. Pieces that put different bytes at one address are never combined.
2. An image holds every byte of its pieces, and nothing else.
3. Applying the served sectors to the recorded image gives exactly the new image, and no sector is served that needn't be.
4. A change that would erase a protected address is refused.
5. No piece is accepted that doesn't fit the memory map.
6. A stored piece or image never changes, and a piece is credited to the team that uploaded it.
7. A change is never recorded for a bench whose record has moved on since the sectors were served.
