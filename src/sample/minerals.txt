Apatite      | Ca₅(PO₄)₃F     | green  | Glassy/Greasy        | Medium     | No pull |                  | Medium         | White        | No fizz | None
Azurite      | Cu₃(CO₃)₂(OH)₂ | blue   | Glassy/Dull          | Heavy      | No pull | Stays dark       | Soft/Medium    | Blue         | Fizzes  |
Barite       | BaSO₄          | white  | Glassy/Pearly        | Heavy      | No pull |                  | Soft/Medium    | White        | No fizz | Other planes
Biotite      | Dark mica      | black  | Glassy/Pearly        | Medium     |         | Stays dark       | Very soft/Soft |              | No fizz | Sheets
Calcite      | CaCO₃          | white  | Glassy/Pearly        | Medium     | No pull |                  | Soft           | White        | Fizzes  | Rhombs
Chalcopyrite | CuFeS₂         | yellow | Metallic             | Heavy      | No pull | Stays dark       | Soft/Medium    | Black        | No fizz | None
Corundum     | Al₂O₃          | red    | Glassy               | Heavy      | No pull |                  | Hard           |              | No fizz | None
Dolomite     | CaMg(CO₃)₂     | pink   | Glassy/Pearly        | Medium     | No pull |                  | Soft/Medium    | White        |         | Rhombs
Fluorite     | CaF₂           | purple | Glassy               | Medium     | No pull | Glows/Stays dark | Medium         | White        | No fizz | Other planes
Galena       | PbS            | gray   | Metallic/Dull        | Very heavy | No pull | Stays dark       | Very soft/Soft | Black        |         | Cubes
Garnet       | Fe₃Al₂(SiO₄)₃  | red    | Glassy/Greasy        | Heavy      |         | Stays dark       | Hard           |              | No fizz | None
Gold         | Au             | yellow | Metallic             | Very heavy | No pull | Stays dark       | Soft           | Yellow       | No fizz | None
Graphite     | C              | black  | Metallic/Greasy/Dull | Light      | No pull | Stays dark       | Very soft      | Black        | No fizz | Sheets
Gypsum       | CaSO₄·2H₂O     | white  | Glassy/Pearly/Dull   | Light      | No pull |                  | Very soft      | White        | No fizz | Sheets/Other planes
Halite       | NaCl           | white  | Glassy/Greasy        | Light      | No pull |                  | Very soft/Soft | White        | No fizz | Cubes
Hematite     | Fe₂O₃          | red    | Metallic/Dull        | Heavy      |         | Stays dark       | Medium/Hard    | Red-brown    | No fizz | None
Magnetite    | Fe₃O₄          | black  | Metallic/Dull        | Heavy      | Pulls   | Stays dark       | Medium/Hard    | Black        | No fizz | None
Malachite    | Cu₂CO₃(OH)₂    | green  | Glassy/Pearly/Dull   | Heavy      | No pull | Stays dark       | Soft/Medium    | Green        | Fizzes  |
Muscovite    | Pale mica      | brown  | Glassy/Pearly        | Medium     | No pull | Stays dark       | Very soft/Soft | White        | No fizz | Sheets
Orthoclase   | KAlSi₃O₈       | pink   | Glassy/Pearly        | Medium     | No pull |                  | Hard           | White        | No fizz | Other planes
Pyrite       | FeS₂           | yellow | Metallic             | Heavy      | No pull | Stays dark       | Hard           | Black        | No fizz | None
Quartz       | SiO₂           | white  | Glassy/Greasy        | Medium     | No pull |                  | Hard           |              | No fizz | None
Sulfur       | S              | yellow | Greasy/Dull          | Light      | No pull | Stays dark       | Very soft      | White/Yellow | No fizz | None
Talc         | Mg₃Si₄O₁₀(OH)₂ | green  | Pearly/Greasy/Dull   | Medium     | No pull |                  | Very soft      | White        | No fizz | Sheets
