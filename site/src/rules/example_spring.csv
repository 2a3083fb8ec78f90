Name, Total, Shared
Aiko Ito, 40, 15
Aiko Mori, 24, 9
Aiko Ono, 21, 12
Amira Haddad, absent
Amira Mansour, 28, 10
Amira Saleh, 33, 13
Andrés Herrera, 25, 11
Arjun Nair, 33, 15
Awa Diallo, 34, 12
Beatriz Sousa, 32, 12
Bohdan Boyko, 29, 13
Bohdan Melnyk, 20, 11
Bohdan Tkach, 24, 10
Camila Molina, 34, 11
Camila Ortega, 24, 8
Chiara Rizzo, 36, 14
Darya Rahimi, 24, 8
Deniz Demir, 34, 16
Deniz Şahin, 29, 12
Diego Ortega, 22, 7
Elif Demir, 24, 10
Elif Kaya, 49, 18
Elif Şahin, 31, 15
Emre Kaya, 27, 14
Fatou Diallo, 32, 16
Giulia Bruno, 43, 17
Giulia Conti, 15, 8
Giulia Greco, 21, 10
Haruto Ito, 7, 3
Haruto Mori, 19, 11
Idrissa Keita, 29, 12
Idrissa Traoré, absent
Iryna Boyko, 14, 6
Iryna Tkach, 11, 2
João Sousa, 24, 10
Kasia Wójcik, 35, 12
Kenji Ito, 27, 12
Kenji Mori, 24, 9
Layla Khalil, 42, 15
Layla Mansour, 17, 7
Lian Huang, 17, 7
Linh Tran, 20, 10
Luca Bruno, 16, 10
Luca Greco, 41, 15
Lucía Herrera, 27, 8
Lucía Molina, 48, 19
Marco Conti, 14, 6
Marta Nowak, 40, 15
Mateo Molina, 29, 14
Mateo Ortega, 15, 5
Mateo Vidal, 29, 15
Meera Nair, 42, 14
Meera Rao, 36, 13
Mei Chen, 27, 10
Minh Vu, 30, 13
Navid Moradi, 24, 10
Navid Rahimi, 21, 10
Nour Khalil, 29, 15
Nour Saleh, 36, 15
Olena Tkach, 17, 10
Omar Haddad, 51, 19
Pilar Rojas, 22, 11
Pilar Vidal, 30, 12
Priya Shah, 15, 6
Rania Khalil, 40, 14
Rania Saleh, 30, 12
Ravi Nair, 33, 12
Reza Moradi, 32, 15
Rita Sousa, 43, 18
Samir Haddad, 46, 16
Samir Mansour, absent
Samir Nasser, 9, 5
Shirin Karimi, 19, 10
Shirin Rahimi, 22, 10
Taras Tkach, 13, 8
Tariq Mansour, 44, 17
Tariq Nasser, 41, 16
Thao Le, 25, 10
Thao Vu, 22, 12
Tiago Costa, 22, 8
Tiago Lima, 8, 5
Tiago Pereira, 35, 17
Tomasz Mazur, 28, 12
Wei Chen, 17, 8
Yuki Sato, 20, 9
Zeynep Demir, 36, 15
Zeynep Şahin, 36, 16
