# Hermes and the Backward Herd

A game for the terminal. Drive Apollo's cattle to a cave, and make their tracks lie to him.
