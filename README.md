# Spaced Review Lesson Sequencer

A command that fits topics and increasingly spaced reviews into a term's lessons.
