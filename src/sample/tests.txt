Luster | Metallic/Glassy/Pearly/Greasy/Dull | We look at how a clean surface reflects the light. |
Heft | Light/Medium/Heavy/Very heavy | We weigh it and estimate its density. Medium is 2.5 to 3.5 times that of water, and very heavy is over 6. |
Magnet | Pulls/No pull | We hang a small magnet beside it. |
UV light | Glows/Stays dark | We look at it briefly under an ultraviolet lamp. |
Scratch | Very soft/Soft/Medium/Hard | We try to scratch it with a fingernail (very soft), then copper (soft), then steel (medium). If none of them does, it's hard. | Up to three fine lines, about 3 mm long, on the least visible face.
Streak | White/Yellow/Red-brown/Green/Blue/Black | We draw one corner across an unglazed tile, and look at the color of the powder. | One corner is worn flat, by about the width of a pinhead.
Acid | Fizzes/No fizz | We put one drop of cold, dilute hydrochloric acid on it, and then rinse it. | A dull, etched spot about 4 mm across.
Cleavage | Sheets/Cubes/Rhombs/Other planes/None | We tap off a small piece, and look at the shape of the break. | A chip the size of a grain of rice is broken off.
