Ines Okafor, 1
Petra Lindqvist
Noor Haddad, L
Wren Calloway
Mika Sato
Dalia Ferreira
Oona Virtanen
Greta Brandt, 7
Lucía Arriaga, 4
Tamsin Pryce, L
Yuna Baek
Zofia Malek
Amara Diallo
Elke Verhoef
Rhea Kapoor
Sanne Kjær, L, 5
Milena Dragić, 6
Cleo Marchetti
Hana Novotná, L
Bruna Teixeira
Isla Rennie
Thandi Mokoena
Odile Garnier
Katya Zelenko, 3
Paloma Quiroga, 8
Maren Solheim, L
Linh Truong
Defne Aksoy
Josie Whitlock
Eleni Stavrou
Réka Halász, L
Xinyi Luo, 2
