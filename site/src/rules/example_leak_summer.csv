Name, Q1, Q2, Q3, Q4, Q5, Q6, Q7, Q8, Q9, Q10, Q11, Q12, Total
Bilal Abara, 1, 0, 0, 3, 0, 2, 2, 5, 1, 1, 0, 1, 16
Bilal Malik, 3, 1, 4, 4, 2, 3, 4, 5, 3, 3, 4, 2, 38
Bilal Silva, 4, 3, 0, 4, 3, 4, 3, 5, 3, 3, 4, 2, 38
Bilal Wójcik, 2, 1, 0, 2, 1, 2, 0, 4, 1, 0, 0, 0, 13
Carmen Berg, 3, 0, 1, 3, 2, 2, 0, 4, 1, 1, 1, 3, 21
Dmitri Silva, 5, 2, 4, 5, 5, 5, 3, 5, 4, 4, 4, 5, 51
Elif Eze, 2, 2, 1, 3, 1, 0, 1, 5, 2, 2, 4, 2, 25
Farid Farah, 1, 2, 0, 3, 0, 0, 3, 4, 3, 3, 2, 3, 24
Giulia Eze, 2, 3, 1, 5, 3, 1, 2, 5, 4, 4, 5, 1, 36
Giulia Horvat, 2, 2, 4, 3, 3, 3, 1, 5, 2, 4, 4, 2, 35
Hana Horvat, 3, 2, 1, 3, 1, 2, 0, 5, 1, 0, 3, 1, 22
Hana Novak, 3, 3, 1, 3, 4, 0, 2, 5, 1, 3, 3, 5, 33
Ivan Abara, 4, 4, 2, 5, 3, 5, 3, 5, 3, 4, 2, 4, 44
Ivan Okoro, 3, 0, 1, 3, 3, 1, 1, 4, 2, 2, 0, 2, 22
Ivan Petrov, 5, 5, 4, 5, 4, 3, 4, 5, 5, 3, 4, 4, 51
Jamila Farah, 5, 5, 3, 4, 4, 5, 5, 3, 5, 5, 5, 5, 54
Kenji Petrov, 1, 2, 1, 3, 3, 1, 2, 5, 1, 2, 3, 2, 26
Kenji Tran, absent
Leila Jung, 5, 5, 2, 4, 5, 5, 4, 5, 4, 4, 4, 5, 52
Leila Malik, 3, 1, 0, 2, 2, 2, 1, 4, 2, 1, 3, 1, 22
Leila Tran, 3, 2, 1, 3, 1, 1, 2, 5, 0, 4, 2, 3, 27
Mateo Kaya, 1, 1, 1, 4, 1, 2, 1, 5, 3, 1, 1, 2, 23
Mateo Novak, 1, 1, 1, 1, 2, 3, 0, 5, 3, 2, 2, 2, 23
Mateo Okoro, 5, 3, 2, 5, 5, 5, 4, 5, 4, 4, 4, 4, 50
Nadia Castro, 3, 1, 0, 4, 2, 2, 0, 4, 1, 3, 3, 1, 24
Nadia Ilic, 3, 2, 0, 2, 2, 0, 0, 4, 2, 0, 3, 4, 22
Nadia Malik, 3, 5, 4, 4, 2, 4, 4, 5, 4, 2, 4, 3, 44
Omar Abara, 4, 4, 2, 4, 2, 3, 1, 4, 1, 5, 4, 4, 38
Omar Ilic, 5, 2, 2, 4, 3, 2, 3, 5, 3, 0, 4, 5, 38
Omar Novak, 3, 2, 2, 4, 3, 2, 2, 4, 2, 3, 4, 2, 33
Omar Okoro, 4, 2, 0, 3, 2, 2, 3, 5, 2, 2, 3, 1, 29
Priya Lopes, 4, 0, 0, 4, 3, 3, 4, 5, 2, 2, 4, 3, 34
Priya Rahman, 3, 1, 2, 4, 2, 2, 1, 2, 1, 2, 3, 3, 26
Rosa Castro, 1, 0, 0, 4, 2, 0, 1, 4, 2, 0, 0, 1, 15
Rosa Ilic, 3, 3, 1, 4, 4, 4, 2, 5, 3, 4, 3, 3, 39
Rosa Petrov, 0, 1, 0, 0, 0, 0, 0, 4, 0, 1, 1, 0, 7
Rosa Silva, 2, 1, 0, 1, 1, 1, 1, 3, 0, 3, 0, 2, 15
Samir Eze, 5, 3, 0, 4, 2, 3, 5, 5, 5, 4, 4, 3, 43
Samir Novak, 2, 5, 2, 4, 3, 3, 4, 5, 3, 2, 3, 3, 39
Tamar Horvat, 0, 1, 0, 2, 1, 0, 0, 5, 1, 2, 1, 0, 13
Tamar Lopes, 2, 0, 1, 3, 2, 0, 3, 3, 1, 3, 1, 2, 21
Tamar Silva, 4, 3, 0, 4, 3, 4, 2, 4, 3, 2, 2, 3, 34
Tamar Wójcik, 4, 4, 4, 4, 3, 3, 3, 5, 5, 3, 5, 4, 47
Umar Gomez, 3, 0, 0, 3, 1, 1, 0, 3, 2, 0, 2, 1, 16
Vera Okoro, 2, 3, 3, 3, 2, 3, 2, 5, 4, 3, 4, 4, 38
Wen Gomez, 4, 4, 3, 5, 2, 5, 3, 4, 3, 5, 2, 3, 43
Wen Lopes, 4, 2, 2, 5, 5, 4, 5, 3, 4, 5, 4, 5, 48
Ximena Lopes, 4, 4, 2, 1, 2, 4, 3, 5, 2, 3, 1, 2, 33
Ximena Silva, 2, 2, 0, 3, 4, 2, 0, 4, 2, 2, 3, 2, 26
Yusuf Abara, 3, 3, 2, 5, 2, 2, 4, 4, 4, 3, 2, 1, 35
Yusuf Eze, 4, 3, 2, 4, 2, 2, 1, 5, 3, 3, 3, 2, 34
Yusuf Jung, 2, 2, 1, 5, 4, 1, 1, 5, 1, 2, 3, 2, 29
Zofia Berg, 5, 3, 4, 2, 2, 3, 2, 4, 1, 3, 2, 2, 33
Zofia Silva, 4, 3, 4, 4, 4, 5, 2, 4, 3, 2, 3, 3, 41
