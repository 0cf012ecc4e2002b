# Notes

## Open questions about the spec
- **What happens to a car whose battery is flat?** SPEC.md only says to report it. Here it stays where it stopped for the rest of the run, and nobody rescues it. Its tail light stays lit, or the car behind would run into it.
- **What is a jam?** Here it's a car that has stood still for a minute, or for the time that the town sets, unless it's being served at a stop or a charger, is queueing on a charger's siding, or is flat itself.

## Rules that must always hold
1. Cars never pass through one another, on a wire or in a junction.
2. A car is let into a junction only when there's room for its full length beyond it.
3. Each car is sent to charge while its estimated range still covers the trip.
4. The controller, which hears only the sensors, never mistakes one car for another, and never thinks that a car is further on, or has more charge than a sound battery would have.
5. Every jam and every flat battery is in the report, and nothing else is reported as one.
6. The same town and seed always give the same day, and a whole day runs in seconds.
