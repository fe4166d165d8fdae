# Downstream to the Office

A river crossing puzzle for the terminal, where every trip drifts downstream.
