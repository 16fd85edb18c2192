# Composing controller memory images

An HTTP artifact store that combines addressed pieces of an invented brake controller's software,
and serves just the sectors needed to change a test bench.
