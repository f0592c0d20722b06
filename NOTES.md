# Notes

## Rules that must always hold
1. I'm never told that the work is over while the program that was picked is still running.
2. A process that's named in a file is accepted only with evidence that it belongs to my launch.
3. When candidates tie, I'm told, and all of them are awaited.
4. An exit status that nobody saw is given as unknown, whatever the launcher returned.
5. My signals reach whoever is being awaited, and never a process outside my launch.
6. When the program hands over to another, the waiting and the signals follow.
