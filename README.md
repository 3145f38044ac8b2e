# custody

Plays the handover of cargo containers between nodes over unreliable links, as SPEC.md describes.
