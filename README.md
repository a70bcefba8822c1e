# Catch Up With the Gathering

A voice relay that lets latecomers hear a gathering from the start and catch up through shortened pauses, and then admits them to the live conversation.
