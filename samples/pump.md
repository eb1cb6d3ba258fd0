# CP-40 coolant pump
This manual covers routine service of the CP-40. Read [[Safety]] before you start, and keep the
[torque chart](#torque) to hand.

## Safety
> Warning: the casing stays hot for 20 minutes after the motor stops. Wear gloves, and never loosen
> a fitting while the gauge shows pressure.

Lock out the supply before any work. A pump under remote control can start with no warning.

## Service
Service the pump every 2,000 hours. Halve that if the coolant carries grinding dust.

### Draining
1. Close the inlet valve, and then the outlet valve. The other order can burst the return hose.
2. Put a tray under the casing. It needs to hold approx. 3 liters.
   - Use a steel tray if the coolant is hot.
   - Keep a sample if you suspect contamination.
3. Remove the drain plug. Let the casing drip for five minutes.

### Replacing the shaft seal
Replace the seal if it leaks more than ten drops a minute. Begin by [[Draining]] the pump.

1. Remove the four casing bolts. Support the casing as the last comes out.
2. Unscrew the impeller, which has a left-hand thread.
3. Slide the new seal on with soapy water. Oil swells the bellows.
4. Refit the parts, and tighten them as the [torque chart](#torque) says.

> Caution: don't touch the lapped faces of the seal. A fingerprint is enough to make it leak.

### Test run
Run the pump from the service console, and watch the seal. Stop at once with `pumpctl stop` if it
rattles.

```
pumpctl start --rate 10 --ramp 30s --log seal-test.csv
pumpctl watch
    pressure   2.1 bar
    current    3.4 A
```

## Reference

### Bolt torques {#torque}
| Fastener | Size | Torque | Notes |
|-|-|-:|-|
| Casing bolts | M8 | 22 Nm | Tighten crosswise, in two passes |
| Impeller | M12 | 35 Nm | Left-hand thread. Use threadlocker |
| Drain plug | G1/4 | 12 Nm | Fit a new copper washer |

### Troubleshooting
| Symptom | Likely cause | What to do |
|-|-|-|
| No flow | Air in the casing | Open the vent until coolant comes out |
| Dripping shaft | Worn seal | See [[Replacing the shaft seal]] |
| Rattling | Cavitation | Clean the inlet strainer, and repeat the [[Test run]] |
