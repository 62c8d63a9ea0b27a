# oneswitch

An adapter that lets someone with sore hands play a toy console with one switch. It tries each button on copies of the machine, and pauses only at real choices.
