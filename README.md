# peakcast

Condenses hourly mountain forecasts into a few short messages for a satellite messenger.
