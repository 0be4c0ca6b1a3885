á¡Ð“~{æ_Dƒa†1žºXpJ²<~Öþ
úts