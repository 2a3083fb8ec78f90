Name, Total, Shared
Amira Nasser, 40, 12
Arjun Shah, 23, 7
Awa Traoré, 37, 12
Beatriz Lima, 49, 18
Beatriz Pereira, 44, 15
Bohdan Koval, 36, 12
Camila Rojas, absent
Camila Vidal, 24, 7
Chiara Conti, 42, 15
Chiara Greco, 23, 7
Darya Moradi, 49, 17
Deniz Kaya, 52, 17
Diego Herrera, 31, 10
Diego Molina, 47, 17
Diego Rojas, 32, 13
Duc Pham, 44, 14
Duc Tran, 45, 16
Elif Aydın, 56, 18
Emre Aydın, 42, 14
Giulia Rizzo, 34, 12
Hao Huang, 55, 18
Haruto Ono, 30, 12
Idrissa Diallo, 45, 16
Idrissa Sow, 45, 16
Inés Herrera, 32, 9
Inés Molina, 52, 17
Inés Ortega, 26, 8
Inés Rojas, 31, 9
Iryna Melnyk, 45, 15
João Lima, 44, 16
João Pereira, 40, 14
Jun Chen, 38, 12
Jun Lin, 32, 10
Jun Zhou, 42, 12
Karim Haddad, 20, 9
Karim Mansour, 29, 7
Karim Nasser, 13, 5
Kasia Król, 31, 11
Kasia Nowak, 35, 13
Kenji Ono, 20, 8
Kenji Sato, 39, 13
Layla Haddad, 22, 7
Layla Nasser, 48, 15
Layla Saleh, 42, 12
Lian Chen, 45, 14
Lian Lin, 41, 15
Lian Zhou, 24, 9
Linh Pham, 35, 10
Linh Vu, 11, 3
Luca Conti, 25, 10
Luca Rizzo, absent
Lucía Ortega, 32, 10
Marco Greco, 29, 9
Marco Rizzo, 36, 11
Marta Król, 34, 10
Marta Mazur, 42, 14
Marta Wójcik, 30, 12
Mateo Herrera, 33, 11
Mei Huang, 28, 11
Mei Lin, 21, 9
Minh Le, 42, 13
Minh Pham, 52, 16
Minh Tran, 27, 10
Moussa Keita, 30, 9
Navid Karimi, 28, 12
Nour Haddad, 45, 15
Olena Koval, 20, 5
Olena Melnyk, 47, 16
Omar Mansour, 48, 17
Omar Nasser, 37, 16
Omar Saleh, 31, 11
Pilar Herrera, 33, 12
Piotr Nowak, 42, 15
Priya Nair, 25, 7
Priya Rao, 40, 12
Rania Mansour, 30, 12
Ravi Rao, 33, 12
Ravi Shah, 36, 13
Reza Karimi, 16, 5
Shirin Moradi, 47, 13
Taras Koval, 49, 13
Tariq Haddad, 54, 20
Tariq Khalil, 46, 16
Thao Pham, 25, 9
Tiago Sousa, 26, 12
Tomasz Król, 44, 14
Wei Huang, 48, 19
Wei Zhou, 38, 13
Yuki Ito, 41, 14
Yuki Ono, 49, 16
Zeynep Aydın, 34, 8
Zeynep Kaya, 35, 11
