# Chores at Karl-Heine-Straße

Roommates: Anna, Ben, Clara, Deniz, Emil, Fatima
Emil moves out 2027-01-31
Fatima moves in 2027-02-01
Anna away 2027-01-11 to 2027-01-15  # Lisbon

| Week        | Kitchen (3)     | Bathroom (4) | Trash (1) | Remarks       |
|-------------|-----------------|--------------|-----------|---------------|
| 2027-01-04  | Clara           | Deniz        | Emil      |               |
| 2027-01-11  | Ben             | Anna         | Clara     |               |
| 2027-01-18! | Deniz           | Emil         | Anna      | landlord      |
| 2027-01-25  | Clara (for Ben) | Ben!         | Deniz     |               |
| 2027-02-01  | Anna            | Emil         | Ben       | welcome party |
