# Psalm Pointing Desk

A full-screen editor that marks where each half of a psalm verse leaves its reciting note.
