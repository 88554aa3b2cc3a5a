Alba Montoro
Anouk Delisle, L
Ayla Demirci
Bettina Roth
Carys Bevan
Chiara Fontana
Daria Ionescu
Esme Thackeray
Farah Mansour, L
Freya Nyholm
Gaia Bellandi
Imani Wekesa
Jana Kolar
Keiko Morita
Leila Nazari
Lotte van Dael
Maeve Tierney
Marisol Vega, L
Nadia Belkacem
Priya Raman
Rosa Almeida
Signe Ozola
Talia Ngata
Vera Sokol
