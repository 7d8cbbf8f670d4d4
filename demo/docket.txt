# A case number on each line, and then any label.
0012345.2026.104-86  Silva v. Fone
0481907.2025.031-32  Souza v. Banco Azul
1555088.2026.007-59  Lima v. Aérea Sul
