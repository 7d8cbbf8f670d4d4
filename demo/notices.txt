Diário da Justiça - Página 1

Processo 7000618.2024.210-69. Arquivem-se os autos.
Fica a parte autora intimada, no processo 15550 88.20
26.007-59, da audiência de conciliação.
Cite-se o réu para contestar o pedido nos autos 04819
Diário da Justiça - Página 2

07.2025.031-32, no prazo de quinze dias úteis.
Julgo procedente o pedido feito no processo OO1Z345.2026.104-BG.
