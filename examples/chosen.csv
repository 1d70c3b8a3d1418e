id,sire,dam,sex,available,chosen_ram
Angus,,,ram,no,
Flora,,,ewe,no,
Bruce,,,ram,no,
Elsie,,,ewe,no,
Hamish,Angus,Flora,ram,yes,
Morag,Angus,Flora,ewe,yes,Fergus
Rory,Bruce,Elsie,ram,yes,
Skye,Bruce,Flora,ewe,yes,Hamish
Isla,Hamish,Morag,ewe,yes,
Fergus,,Elsie,ram,yes,
Jura,Rory,Isla,ewe,yes,
Tiree,Hamish,Elsie,ewe,yes,
