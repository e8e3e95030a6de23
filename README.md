# Chore Calendar Mender

Patches a shared apartment's hand-edited chore calendar for absences and new roommates.
